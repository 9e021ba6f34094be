# Black pepper. These thresholds and rates are only an illustration.
round to 0.01 kg half_up

result foreign_matter in %
result moisture in %
result volatile_oil in ml/100g

deduct cleaning = foreign_matter - 1% of delivered when foreign_matter > 1%
weight cleaned = delivered - cleaning

deduct drying = (moisture - 12%) / (100% - 12%) of cleaned when moisture > 12%
weight dried = cleaned - drying

deduct low_oil = min((2.0 - volatile_oil) * 5%, 3%) of dried when volatile_oil < 2.0 ml/100g
