state,town,candidate,votes
SP,São Paulo,João,20
SP,Sao Paulo,Joao,25
SP,Sao Paulo,Maria,50
BA,Ilhéus,JOÃO,10
