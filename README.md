# Seismic pick associator

A library, with a small command, that groups wave arrival times into candidate earthquakes.
