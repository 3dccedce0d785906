base USD
total = exact 3.75 USD/lb * exact 1200 kg -> USD, 2 places
