flow = 12.5 gal/min
running_time = 2.0 h
volume = flow * running_time -> L

inlet = 59.0 degF
outlet = 41.5 degC
rise = outlet - inlet -> delta degC
heat = flow * 0.997 kg/L * 4.18 kJ/(kg*K) * rise -> kW
