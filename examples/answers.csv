student,mass,volume,density
Ana,25.0 g,2.8 cm^3,8.8 g/cm^3
Ben,24.97,2.8,8.9
Chen,25,2.8,8.8
Dara,25.0,11,2.2
