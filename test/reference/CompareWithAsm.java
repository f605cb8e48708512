import java.nio.file.*;
import java.util.*;
import jdk.internal.org.objectweb.asm.*;
import jdk.internal.org.objectweb.asm.commons.*;

// CompareWithAsm BEFORE AFTER OLD NEW
//
// Renames each class in BEFORE with the JDK's copy of ASM, and compares it with the one in AFTER.
// ASM writes both again, so the order of their constants doesn't matter. Each folder in BEFORE is
// a module.
public class CompareWithAsm {
  public static void main(String[] arguments) throws Exception {
    Path before = Path.of(arguments[0]), after = Path.of(arguments[1]);
    Move rename = new Move(arguments[2] + "/", arguments[3] + "/"), stay = new Move("", "");

    int compared = 0, different = 0;
    for (Path file : Files.walk(before).filter(it -> it.toString().endsWith(".class")).toList()) {
      ClassReader original = new ClassReader(Files.readAllBytes(file));
      Path module = after.resolve(before.relativize(file).getName(0));
      Path renamed = module.resolve(rename.map(original.getClassName()) + ".class");
      byte[] actual = rewrite(new ClassReader(Files.readAllBytes(renamed)), stay);
      compared++;
      if (!Arrays.equals(rewrite(original, rename), actual)) {
        System.out.println("differs: " + renamed);
        different++;
      }
    }

    System.out.println(different + " of " + compared + " classes differ");
    System.exit(different == 0 && compared > 0 ? 0 : 1);
  }

  static class Move extends Remapper {
    final String from, to;

    Move(String from, String to) {
      this.from = from;
      this.to = to;
    }

    @Override public String map(String name) {
      return name.startsWith(from) ? to + name.substring(from.length()) : name;
    }

    @Override public String mapPackageName(String name) {
      return map(name + "/").replaceAll("/$", "");
    }

    // ASM would otherwise guess these from the class's name.
    @Override public String mapInnerClassName(String name, String owner, String innerName) {
      return innerName;
    }
  }

  static byte[] rewrite(ClassReader reader, Remapper remapper) {
    ClassWriter writer = new ClassWriter(0);
    reader.accept(new ClassRemapper(writer, remapper) {
      // This copy of ASM counts sealed classes as an experiment, and would refuse them.
      @SuppressWarnings("deprecation")
      @Override public void visitPermittedSubclassExperimental(String name) {
        writer.visitPermittedSubclassExperimental(remapper.mapType(name));
      }
    }, 0);
    return writer.toByteArray();
  }
}
