.off {
  opacity: 0.6;
  text-decoration: line-through;
}
