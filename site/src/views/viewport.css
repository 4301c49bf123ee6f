#frame { flex: 1; min-height: 0; container-type: size; }

@media (width < 1100px) {
  #frame { flex: none; height: min(80vw, 65vh); }
}
