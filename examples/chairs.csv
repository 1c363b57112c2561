station,stop,restart
Cutting,2%,25%
Sanding,5%,20%
Assembly,1%,50%
Finishing,3%,30%
