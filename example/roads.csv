road,from,to,km
Quay Road,Harbor,Old Town,1.2
High Street,Old Town,Hilltop,2.5
North Bridge,Old Town,Eastbank,0.8
Ford Lane,Harbor,Eastbank,3.1
Causeway,Harbor,Gull Island,2
