package acme.lib;

import acme.lib.shapes.Shape;
import java.util.List;

public class Box<L extends Shape & Comparable<L>> {
  // This string shares its constant with the class's name.
  public static final String PATH = "acme/lib/Box";
  public static final long BIG = 1L << 40;

  public static class Broken extends Exception {}

  public class Lid<T> {}

  public Box<L>.Lid<? super @Tag Shape[]> lid;

  @Tag(color = Tag.Color.BLUE)
  public <E extends Broken> int count(@Tag List<? extends L> shapes) throws E {
    @Tag List<Shape> copies = new java.util.@Tag ArrayList<>(shapes);
    Object grid = new Shape[2][3];
    return copies.size() + ((@Tag Shape[][]) grid).length;
  }
}
