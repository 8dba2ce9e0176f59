# The USDA texture system.

# The largest diameter of each kind of particle, in millimeters. Anything above sand is gravel.
cutoff clay: 0.002
cutoff silt: 0.05
cutoff sand: 2

# A soil is in a class if it meets all the conditions on one of that class's lines.
class sand:            silt + 1.5 * clay < 15
class loamy sand:      silt + 1.5 * clay >= 15, silt + 2 * clay < 30
class sandy loam:      7 <= clay < 20, sand > 52, silt + 2 * clay >= 30
class sandy loam:      clay < 7, silt < 50, silt + 2 * clay >= 30
class loam:            7 <= clay < 27, 28 <= silt < 50, sand <= 52
class silt loam:       12 <= clay < 27, silt >= 50
class silt loam:       clay < 12, 50 <= silt < 80
class silt:            clay < 12, silt >= 80
class sandy clay loam: 20 <= clay < 35, silt < 28, sand > 45
class clay loam:       27 <= clay < 40, 20 < sand <= 45
class silty clay loam: 27 <= clay < 40, sand <= 20
class sandy clay:      clay >= 35, sand > 45
class silty clay:      clay >= 40, silt >= 40
class clay:            clay >= 40, silt < 40, sand <= 45
