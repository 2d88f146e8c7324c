// Defines a version's margins. Only claims use this, and it calls none of the code that it judges.
import ./formats { Conversion }
import ./ideal { exact_value }
import ./ideal_color { ExactPixel, background_in, converted }

// It's the background that was asked for, or else the source's top left pixel.
pub spec fn ideal_margin(first_row: [u8], conversion: Conversion) -> ExactPixel {
  if conversion.on is some(background) { return background_in(background, conversion.to) }
  converted(exact_value(first_row, conversion.from), conversion)
}
