<svg xmlns="http://www.w3.org/2000/svg" width="720" height="720" stroke-linecap="round">
  <path stroke="#fff" stroke-width="1.2" opacity="0.35" d="M231 71h0M150 30h0M585 115h0M382 283h0M504 249h0M209 390h0M189 286h0M700 692h0M702 631h0M230 432h0M8 664h0M240 634h0M89 497h0M63 107h0M536 223h0M59 568h0M399 643h0M151 406h0M80 149h0M302 400h0M400 149h0M480 659h0M228 623h0M407 425h0M116 120h0M657 313h0M565 219h0M129 591h0M542 676h0M300 168h0M95 642h0M564 342h0M509 435h0M16 166h0M192 102h0M100 504h0M542 697h0M210 274h0M31 452h0M121 404h0M217 109h0M476 159h0M532 361h0M3 103h0M33 393h0M632 94h0M664 639h0M68 115h0M32 263h0M129 34h0M585 618h0M697 327h0M208 354h0M268 224h0M230 449h0M705 187h0M609 388h0M691 127h0M558 543h0M516 58h0M341 401h0M467 455h0M613 323h0M491 684h0M163 543h0M277 265h0M288 473h0M492 420h0M642 189h0M384 59h0"/>
  <path stroke="#cdd6ff" stroke-width="1.8" opacity="0.6" d="M272 643h0M556 215h0M488 270h0M644 191h0M614 628h0M235 326h0M393 202h0M542 699h0M532 29h0M546 369h0M428 103h0M437 658h0M231 393h0M314 136h0M242 149h0M33 171h0M699 484h0M103 596h0M609 579h0M443 297h0M589 465h0M248 311h0M58 450h0M405 64h0"/>
  <path stroke="#ffd9a0" stroke-width="2.8" opacity="0.8" d="M60 652h0M309 175h0M632 559h0M246 565h0M137 2h0M654 395h0"/>
</svg>
