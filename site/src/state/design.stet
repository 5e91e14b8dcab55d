// What the marketer has designed.
import ../rules/samples { Sample }

pub var plan = Sample.alone.plan()
