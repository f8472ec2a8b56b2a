name,start,end,base,used,moles,acid
Ana,0.00 mL,31.15 mL,0.098,31.15,0.0031,0.12
Eli,0.50,24.8,0.1025,24.3,0.00249,0.0996
