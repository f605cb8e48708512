package acme.lib;

import acme.lib.shapes.Shape;
import java.lang.annotation.*;
import java.util.List;
import java.util.function.Supplier;

// Has what the other classes lack: handlers, stack maps, an anonymous class, every kind of number,
// and annotations that are invisible at run time.
@Packer.Hidden(Shape.class)
public class Packer {
  @Target({ElementType.TYPE_USE, ElementType.METHOD, ElementType.PARAMETER})
  @interface Hidden { Class<?> value(); }

  record Load(@Hidden(Tag.class) List<Shape> shapes) {}

  @Deprecated static Shape spare;

  @Hidden(Box.Broken.class)
  public static double weigh(@Hidden(Box.Lid.class) Object item) {
    Supplier<Shape> checked = new Supplier<>() {
      public Shape get() { return (@Hidden(Tag.Note.class) Shape) item; }
    };

    try {
      if (item instanceof @Tag Load) throw new Box.Broken();
      return checked.get() instanceof Shape.Point ? 1.5f * Integer.signum(100_000) : 2.5;
    } catch (Box.@Tag Broken broken) {
      return -0.25;
    }
  }
}
