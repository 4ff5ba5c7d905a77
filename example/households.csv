household,place,standard,accessible,powered,both,pets
Abara,Harbor,4,0,0,0,1
Brandt,Old Town,1,1,0,0,0
Chen,Eastbank,1,0,0,1,0
Dufour,Gull Island,2,0,0,0,1
Ekwueme,Eastbank,2,0,1,0,0
Farouk,Harbor,0,1,0,0,0
