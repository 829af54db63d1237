// A family's seaweed plot.
import ./measures { Family, Name, Salinity }

// Eucheuma and Kappaphycus, the usual crops, are stressed in water that's fresher than this.
pub const usual_threshold: Salinity = 28

// Salinity at the buoy counts as low for this plot when it's below `threshold`.
pub data Plot { owner: Family, buoy: Name, threshold: Salinity }
