levels state, town
labels candidate
counts votes

read candidate "Joao", "JOÃO" as "João"
read town "Sao Paulo" as "São Paulo"

winner = leader(sum(votes) for each candidate)
total per town, candidate = sum(votes)
