# rebalancer
A Stet package that respreads the time a runner has lost over the kilometres still to run.
