// The hole that's being worked on.
import ../rules/carpet { Carpet }
import ../rules/patterns { Pattern }

pub var layout = Pattern.rainbow.layout()
pub live carpet = Carpet(@layout)
