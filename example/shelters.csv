shelter,place,standard,accessible,powered,both,pets
Hilltop School,Hilltop,8,1,0,1,2
Eastbank Hall,Eastbank,4,1,1,0,0
