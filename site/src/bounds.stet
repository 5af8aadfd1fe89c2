// A number type's bounds, read from its `where`, so that the forms needn't repeat them.
import fields

pub data Bounds { lowest: Int, highest: Int }

// The build fails for a type whose `where` isn't a plain range, or has a message of its own.
pub const bounds_of<T: fields.Fields>: Bounds = read_bounds<T>()

fn read_bounds<T: fields.Fields>() -> Bounds {
  :checked(_, some(rule)) = fields.shape<T>() else panic("the type has no `where`")
  (some(lowest), some(highest)) = (rule.range?.low, rule.range?.high) else panic("it isn't a range")
  Bounds { lowest, highest }
}

pub fn Bounds.has(self, number: Int) -> Bool { @lowest <= number <= @highest }

// As in "1 to 6".
pub fn Bounds.span(self) -> Text { "{@lowest} to {@highest}" }
