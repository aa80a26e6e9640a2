// The sheet that buyers order from.
import ./facts { Facts }
import ./scans { Name }
import ./shapes { Class }

pub fn line(name: Name, class: Class, facts: Facts) -> Text {
  "{name} {class.label} {facts.size} {facts.length} {facts.rings} {facts.dimples}"
}
