# Each row has one candidate's votes at one polling place. The place's number of
# registered voters is repeated on each of its rows.
levels state, town, place
labels candidate
counts votes, registered

let electorate per place = max(registered)
let valid per candidate = candidate != "blank"
let valid_votes = sum(votes where valid)

turnout = 100 * sum(votes) / sum(electorate for each place)
margin = 100 * lead(sum(votes) for each candidate where valid) / valid_votes

share per candidate = if valid then 100 * sum(votes) / valid_votes else 0
winner per town = leader(sum(votes) for each candidate where valid)
towns_won per candidate = count(for each town where winner == candidate)
