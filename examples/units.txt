# Common units. Every factor here is exact by definition.

unit % = 1/100

# Length and volume
unit mm = 0.001 m
unit km = 1000 m
unit in = 25.4 mm
unit ft = 12 in
unit yd = 3 ft
unit yd = 0.9144 m  # A second definition is checked against the first.
unit mi = 1760 yd
unit L = 0.001 m^3
unit gal = 231 in^3  # The US gallon
unit imp_gal = 4.54609 L
unit bbl = 42 gal

# Time and mass
unit min = 60 s
unit h = 60 min
unit g = 0.001 kg
unit lb = 0.45359237 kg

# Force, pressure, energy and power
unit N = kg*m/s^2
unit lbf = 9.80665 lb*m/s^2
unit Pa = N/m^2
unit kPa = 1000 Pa
unit bar = 100 kPa
unit psi = lbf/in^2
unit J = N*m
unit kJ = 1000 J
unit Btu = 1055.05585262 J  # The International Table Btu
unit W = J/s
unit kW = 1000 W

# Temperature
scale degC: 0 = 273.15 K, 100 = 373.15 K
scale degF: 32 = 0 degC, 212 = 100 degC
