import json { Json }
import sql { Row }

pub type Latitude = F64 where -90.0 <= it <= 90.0
pub type Longitude = F64 where -180.0 <= it <= 180.0
pub data Place is Json, Row { latitude: Latitude, longitude: Longitude }

const earth_radius_km = 6_371.0

// In a straight line, by the haversine formula.
pub fn km_between(a: Place, b: Place) -> F64 {
  north = ((b.latitude - a.latitude).to_radians() / 2.0).sin()
  east = ((b.longitude - a.longitude).to_radians() / 2.0).sin()
  narrowing = a.latitude.to_radians().cos() * b.latitude.to_radians().cos()
  half_chord = (north * north + narrowing * east * east).sqrt()

  // Rounding can put opposite ends of the earth just over 1.
  2.0 * earth_radius_km * min(half_chord, 1.0).asin()
}

const kochi = Place { latitude: 9.9312, longitude: 76.2673 }

expect km_between(kochi, kochi) == 0.0
expect 177.0 < km_between(kochi, Place { latitude: 8.4875, longitude: 76.9525 }) < 178.0
