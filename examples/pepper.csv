lot,supplier,delivered (kg),foreign_matter (%),moisture (%),volatile_oil (ml/100g)
K-1,"Hill Estate, Block 2",12500,2.1,13.5,2.4
K-2,Lake Farm,8000,0.8,,2.2
K-3,Lake Farm,4000.5,1.5,12.4%,1.9
