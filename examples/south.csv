state,town,candidate,votes
RS,Canela,Ana,5
RS,Canela,Rui,40
