{"splits": [
  {"km": 1, "elapsed_ms": 302340},
  {"km": 2, "elapsed_ms": 603889},
  {"km": 3, "elapsed_ms": 907007},
  {"km": 4, "elapsed_ms": 1213794},
  {"km": 5, "elapsed_ms": 1523410},
  {"km": 6, "elapsed_ms": 1829555},
  {"km": 7, "elapsed_ms": 2128869},
  {"km": 8, "elapsed_ms": 2429752},
  {"km": 9, "elapsed_ms": 2734724},
  {"km": 10, "elapsed_ms": 3041265},
  {"km": 11, "elapsed_ms": 3346015},
  {"km": 12, "elapsed_ms": 3651914},
  {"km": 13, "elapsed_ms": 3960642},
  {"km": 14, "elapsed_ms": 4272779},
  {"km": 15, "elapsed_ms": 4578925},
  {"km": 16, "elapsed_ms": 4880760},
  {"km": 17, "elapsed_ms": 5187944},
  {"km": 18, "elapsed_ms": 5496697},
  {"km": 19, "elapsed_ms": 5806179},
  {"km": 20, "elapsed_ms": 6117230},
  {"km": 21, "elapsed_ms": 6426910}
]}
