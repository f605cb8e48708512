package acme.lib.shapes;

import acme.lib.Tag;
import java.util.List;

public sealed interface Shape {
  record Point() implements Shape {}

  record Path(@Tag List<Point> points, Tag.Color color) implements Shape {}
}
