# Lot 27-014
delivered = 12500 kg
foreign_matter = 2.1%
moisture = 13.5%
volatile_oil = 2.4 ml/100g
