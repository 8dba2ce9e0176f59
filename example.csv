sample,diameter_mm,percent_finer
north field,0.002,17
north field,0.05,60
north field,2,100
river bank,0.001,4
river bank,0.006,9
river bank,0.02,14
river bank,0.063,25
river bank,2,80
river bank,20,100
on the line,0.001,20
on the line,0.004,34
on the line,0.05,60
on the line,2,100
mixed up,0.002,35
mixed up,0.05,30
mixed up,2,100
sieves only,0.063,22
sieves only,2,95
