package acme.library;

// Its package only begins like the one that moves.
public class Shelf {}
