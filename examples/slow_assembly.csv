station,stop,restart,speed
Cutting,2%,25%,1
Sanding,5%,20%,1
Assembly,1%,50%,4/6
Finishing,3%,30%,1
