state,town,place,candidate,votes,registered
BA,Ilhéus,1,Ana,105,390
BA,Ilhéus,1,Caio,78,390
BA,Ilhéus,1,Rui,79,390
BA,Ilhéus,1,blank,12,390
BA,Ilhéus,2,Ana,78,291
BA,Ilhéus,2,Caio,57,291
BA,Ilhéus,2,Rui,89,291
BA,Ilhéus,2,blank,7,291
BA,Juazeiro,1,Ana,112,327
BA,Juazeiro,1,Caio,62,327
BA,Juazeiro,1,Rui,54,327
BA,Juazeiro,1,blank,7,327
BA,Juazeiro,2,Ana,81,287
BA,Juazeiro,2,Caio,64,287
BA,Juazeiro,2,Rui,55,287
BA,Juazeiro,2,blank,8,287
BA,Salvador,1,Ana,96,362
BA,Salvador,1,Caio,100,362
BA,Salvador,1,Rui,70,362
BA,Salvador,1,blank,13,362
BA,Salvador,2,Ana,62,260
BA,Salvador,2,Caio,84,260
BA,Salvador,2,Rui,38,260
BA,Salvador,2,blank,5,260
BA,Salvador,3,Ana,98,379
BA,Salvador,3,Caio,126,379
BA,Salvador,3,Rui,76,379
BA,Salvador,3,blank,13,379
BA,Salvador,4,Ana,79,253
BA,Salvador,4,Caio,58,253
BA,Salvador,4,Rui,48,253
BA,Salvador,4,blank,5,253
PI,Bom Jesus,1,Ana,103,375
PI,Bom Jesus,1,Caio,79,375
PI,Bom Jesus,1,Rui,96,375
PI,Bom Jesus,1,blank,6,375
PI,Bom Jesus,2,Ana,90,307
PI,Bom Jesus,2,Caio,57,307
PI,Bom Jesus,2,Rui,84,307
PI,Bom Jesus,2,blank,8,307
PI,Teresina,1,Ana,126,327
PI,Teresina,1,Caio,63,327
PI,Teresina,1,Rui,69,327
PI,Teresina,1,blank,7,327
PI,Teresina,2,Ana,63,185
PI,Teresina,2,Caio,25,185
PI,Teresina,2,Rui,43,185
PI,Teresina,2,blank,4,185
PI,Teresina,3,Ana,66,253
PI,Teresina,3,Caio,39,253
PI,Teresina,3,Rui,65,253
PI,Teresina,3,blank,9,253
PI,Teresina,4,Ana,103,294
PI,Teresina,4,Caio,52,294
PI,Teresina,4,Rui,70,294
PI,Teresina,4,blank,9,294
RS,Bom Jesus,1,Ana,59,239
RS,Bom Jesus,1,Caio,73,239
RS,Bom Jesus,1,Rui,49,239
RS,Bom Jesus,1,blank,5,239
RS,Bom Jesus,2,Ana,84,330
RS,Bom Jesus,2,Caio,109,330
RS,Bom Jesus,2,Rui,64,330
RS,Bom Jesus,2,blank,9,330
RS,Bom Jesus,3,Ana,78,261
RS,Bom Jesus,3,Caio,82,261
RS,Bom Jesus,3,Rui,48,261
RS,Bom Jesus,3,blank,5,261
RS,Canela,1,Ana,110,300
RS,Canela,1,Caio,90,300
RS,Canela,1,Rui,31,300
RS,Canela,1,blank,8,300
RS,Canela,2,Ana,85,300
RS,Canela,2,Caio,105,300
RS,Canela,2,Rui,40,300
RS,Canela,2,blank,6,300
RS,Pelotas,1,Ana,90,273
RS,Pelotas,1,Caio,58,273
RS,Pelotas,1,Rui,60,273
RS,Pelotas,1,blank,12,273
RS,Pelotas,2,Ana,88,268
RS,Pelotas,2,Caio,76,268
RS,Pelotas,2,Rui,56,268
RS,Pelotas,2,blank,13,268
SP,Campinas,1,Ana,83,267
SP,Campinas,1,Caio,61,267
SP,Campinas,1,Rui,44,267
SP,Campinas,1,blank,7,267
SP,Campinas,2,Ana,81,315
SP,Campinas,2,Caio,84,315
SP,Campinas,2,Rui,60,315
SP,Campinas,2,blank,10,315
SP,Campinas,3,Ana,112,344
SP,Campinas,3,Caio,87,344
SP,Campinas,3,Rui,42,344
SP,Campinas,3,blank,8,344
SP,Campinas,4,Ana,107,377
SP,Campinas,4,Caio,113,377
SP,Campinas,4,Rui,70,377
SP,Campinas,4,blank,14,377
SP,São Carlos,1,Ana,119,389
SP,São Carlos,1,Caio,146,389
SP,São Carlos,1,Rui,47,389
SP,São Carlos,1,blank,10,389
SP,São Carlos,2,Ana,64,187
SP,São Carlos,2,Caio,52,187
SP,São Carlos,2,Rui,20,187
SP,São Carlos,2,blank,4,187
