Ann,2
Ben,1
Cara,1
