# Fouled Sensor Corrector

Collects salinity readings from buoys, and corrects them for the growth on their sensors.

    LOGIN token
    BUOY name launched
    VISIT buoy time salinity time salinity
    WITHDRAW buoy time
    PLOT name buoy [threshold]
    PLOTS
    VISITS buoy
    READINGS buoy from to
    SPELLS plot from to
    CLEANING
