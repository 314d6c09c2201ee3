Ann,1
Ben,1
Cara,1
Dev,1
