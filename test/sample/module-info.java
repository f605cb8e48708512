module sample {
  exports acme.lib;
  opens acme.lib.shapes;
  uses acme.lib.shapes.Shape;
  provides acme.lib.shapes.Shape with acme.lib.shapes.Shape.Point;
}
