.frame { flex: 1; min-height: 0; container-type: size; }
#floor { display: block; width: 100cqw; height: 100cqh; user-select: none; }

@media (width < 1100px) {
  .frame { flex: none; height: min(82vw, 65vh); }
}
