<svg xmlns="http://www.w3.org/2000/svg" viewBox="0 0 440 520">
  <title>A sitting hare</title>
  <path fill="#8b6a45" fill-rule="evenodd" d="
    M30 222 C42 192 76 160 114 152
    C98 108 100 46 130 6 C156 46 156 104 142 148 L152 152
    C160 104 196 52 248 30 C240 84 212 136 174 172
    C182 188 184 206 196 220 C216 240 250 232 294 256 C352 288 378 350 372 412
    C388 396 420 402 420 432 C420 462 386 474 362 460
    C356 486 340 504 312 504 L204 504 C180 504 180 476 206 474 L246 470
    C228 458 216 444 210 428 C196 426 180 420 166 410
    C158 440 156 466 154 488 Q152 504 136 504 L100 504 C80 504 82 478 104 477 L122 475
    C124 444 122 412 114 384 C92 350 88 308 104 268
    C82 268 54 262 38 248 Q26 236 30 222 Z
    M88 202 a13 11 0 1 0 26 0 a13 11 0 1 0 -26 0 Z"/>
</svg>
