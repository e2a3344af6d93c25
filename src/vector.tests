// A short way to write a point, for the tests of other modules.
pub fn at(x: F64, y: F64, z: F64) -> Vec3 { Vec3 { x, y, z } }
