# Will a shaft that's made in inches go into a metric bore?
bore = 25 mm [+0.021, -0]
shaft = 0.9835 in [+0, -0.0005]
gap = bore - shaft
check gap >= 0.01 mm
check gap <= 0.06 mm
