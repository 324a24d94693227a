# Some of these formulas can't be reduced to small summaries.
levels state, town, place
labels candidate
counts votes, registered

let town_votes per town = sum(votes)

spread = variance(votes)
middle_row = median(votes)
middle_town = median(town_votes for each town)
rows_above_average = count(where votes > mean(votes))
