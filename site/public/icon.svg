<svg xmlns="http://www.w3.org/2000/svg" viewBox="-70 -70 140 140"><rect x="-70" y="-70" width="140" height="140" rx="28" fill="#c9744a"/><path transform="rotate(-90)" fill="#4d2212" d="M-46 0Q-46 -16 -24 -21L32 -42Q18 -20 0 -11Q30 -13 56 0Q30 13 0 11Q18 20 32 42L-24 21Q-46 16 -46 0Z"/></svg>
