// Turns stress into the light that gets through crossed polarizing filters.
//
// Stressed plastic splits light in two, and delays one half. A wavelength is put out wherever the
// delay is a whole number of its waves, and the colors are what's left of white.
import colors
import math { pi }
import vectors { Vec3, vec3 }
import ./blank { is_blank }
import ./element { Stress }

// Plain filters also go dark wherever the stress lines up with them. Their angle is in degrees.
pub type Filters = circular | plain(F64)

pub type Rgb = [u8; 3]

const sodium_nm = 589.3
const sodium_light = vec3(1.0, 0.55, 0.02)

// `light` is this wavelength's share of white, in linear sRGB.
data Wavelength { nm: F64, light: Vec3<F64> }

const spectrum: List<Wavelength> = white_light()

// `bands` is the delay in waves of sodium light, and `brightness` comes from `Filters.brightness`.
pub fn rainbow(bands: F64, brightness: F64 = 1.0) -> Rgb {
  claim if is_blank(bands) { result == [0, 0, 0] }

  var total = vec3(0.0, 0.0, 0.0)
  for wave in spectrum {
    invariant if is_blank(bands) {
      is_blank(total.x) and is_blank(total.y) and is_blank(total.z)
    }

    total += wave.light * transmitted(bands * sodium_nm / wave.nm)
  }

  encode(total * brightness)
}

pub fn sodium(bands: F64) -> Rgb {
  claim if is_blank(bands) { result == [0, 0, 0] }

  encode(sodium_light * transmitted(bands))
}

// Bands that are too close to tell apart blend into half of a bright one's light.
pub const blended_sodium: Rgb = encode(sodium_light * 0.5)

fn transmitted(waves_of_delay: F64) -> F64 {
  claim if is_blank(waves_of_delay) { is_blank(result) }

  (pi * waves_of_delay).sin().powi(2)
}

pub fn Filters.brightness(self, stress: Stress) -> F64 {
  match self {
    :circular => 1.0
    :plain(degrees) => {
      twice_stress_angle = (2.0 * stress.xy).atan2(stress.xx - stress.yy)
      (twice_stress_angle - 2.0 * degrees.to_radians()).sin().powi(2)
    }
  }
}

// Some of the colors are purer than a screen can show, and are clipped.
fn encode(light: Vec3<F64>) -> Rgb { [channel(light.x), channel(light.y), channel(light.z)] }

fn channel(light: F64) -> u8 {
  claim if is_blank(light) { result == 0 }

  u8((colors.linear_to_srgb(light.clamp(0.0, 1.0)) * 255.0).round().to_int_clamped(0, 255))
}

// White is a little under full brightness, which leaves room for strong colors.
const exposure = 0.85

fn white_light() -> List<Wavelength> {
  var waves = List<Wavelength>(), total = vec3(0.0, 0.0, 0.0)
  for step in 0..=30 {
    nm = 400.0 + 10.0 * F64(step)
    light = seen_as(nm) * lamp_power(nm)
    waves.push(Wavelength { nm, light })
    total += light
  }

  waves.map(wave => Wavelength { ..wave, light: wave.light.over(total) * exposure })
}

// The lamp has three peaks, like the white screen that often lights a classroom's polariscope. Its
// colors last for more bands than daylight's, which wash out after four.
fn lamp_power(nm: F64) -> F64 {
  bell(nm, 455.0, 14.0, 16.0)
    + 0.7 * bell(nm, 535.0, 20.0, 20.0)
    + 0.8 * bell(nm, 618.0, 18.0, 20.0)
}

// Wyman, Sloan and Shirley's fit (2013) to the CIE 1931 observer, converted to linear sRGB.
fn seen_as(nm: F64) -> Vec3<F64> {
  xyz = vec3(
    1.056 * bell(nm, 599.8, 37.9, 31.0)
      + 0.362 * bell(nm, 442.0, 16.0, 26.7)
      - 0.065 * bell(nm, 501.1, 20.4, 26.2),
    0.821 * bell(nm, 568.8, 46.9, 40.5) + 0.286 * bell(nm, 530.9, 16.3, 31.1),
    1.217 * bell(nm, 437.0, 11.8, 36.0) + 0.681 * bell(nm, 459.0, 26.0, 13.8),
  )
  vec3(
    xyz.dot(vec3(3.2406, -1.5372, -0.4986)),
    xyz.dot(vec3(-0.9689, 1.8758, 0.0415)),
    xyz.dot(vec3(0.0557, -0.2040, 1.0570)),
  )
}

fn bell(nm: F64, peak: F64, width_below: F64, width_above: F64) -> F64 {
  width = if nm < peak { width_below } else { width_above }
  (-0.5 * ((nm - peak) / width).powi(2)).exp()
}
