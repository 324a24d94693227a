levels state, town
labels candidate
counts votes

let all = sum(votes)
winner per town = leader(sum(votes) for each candidate)
share per candidate = 100 * sum(votes) / all
towns_won per candidate = count(for each town where winner == candidate)
