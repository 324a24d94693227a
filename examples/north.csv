state,town,candidate,votes
PI,Picos,Ana,30
PI,Picos,Rui,10
BA,Una,Ana,25
BA,Una,Rui,15
