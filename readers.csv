name,hours,likes strong,likes weak
Ana,0.5,90%,30%
Ben,2,80%,10%
