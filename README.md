# Fouled Sensor Corrector

Collects salinity readings from buoys, and corrects them for the growth on their sensors.

    LOGIN token
    BUOY name launched
    READINGS buoy from to
