package app;

import acme.lib.Box;
import acme.lib.Tag;
import acme.lib.shapes.Shape;
import java.util.List;
import java.util.function.Function;

public class Main {
  public static void main(String[] arguments) throws Exception {
    Function<Shape.Point, Shape> toPath = point -> new Shape.Path(List.of(point), Tag.Color.BLUE);
    System.out.println(toPath.apply(new Shape.Point()));
    System.out.println(new Box<>().count(List.of()));
    System.out.println(Box.class.getField("PATH").get(null));
    System.out.println(Box.class.getField("lid").getGenericType());
    System.out.println(acme.library.Shelf.class.getName());
    System.out.println(acme.lib.Packer.weigh(new Shape.Point()));

    Tag tag = Box.class.getMethod("count", List.class).getAnnotation(Tag.class);
    System.out.println(tag.text() + " " + tag.color() + " " + tag.note().value()[0].getName());
  }
}
