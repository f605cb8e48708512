package acme.lib;

import java.lang.annotation.*;

@Retention(RetentionPolicy.RUNTIME)
@Target({ElementType.TYPE_USE, ElementType.METHOD, ElementType.PARAMETER})
public @interface Tag {
  enum Color { RED, BLUE }

  @interface Note { Class<?>[] value(); }

  // This string shares its constant with the annotation's own descriptor.
  String text() default "Lacme/lib/Tag;";
  Color color() default Color.RED;
  Note note() default @Note({Box[].class, void.class});
}
