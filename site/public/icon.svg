<svg xmlns="http://www.w3.org/2000/svg" viewBox="-13 26 971 971"><path fill="#d63a56" d="M182.73 326.802A259 259 0 0 1 125.07 217.518A52 52 0 0 1 129.409 180.889A259 259 0 0 1 301.928 47.984A127 127 0 0 1 434.111 99.185A127 127 0 0 1 436.534 240.917A900 900 0 0 1 342.559 361.95A52 52 0 0 0 343.298 433.276A52 52 0 0 0 414.543 436.76A259 259 0 0 0 455.224 392.931A127 127 0 0 1 643.512 374.421A900 900 0 0 1 821.663 600.222A900 900 0 0 0 558.565 648.087A12 12 0 0 0 550.572 657.687A900 900 0 0 0 540.994 803.622A12 12 0 0 1 540.987 804.254A900 900 0 0 0 549.435 964.808A12 12 0 0 1 537.656 978.506A900 900 0 0 1 426.627 972.567A127 127 0 0 0 517.645 807.708A12 12 0 0 1 516.997 804.046A900 900 0 0 0 506.239 681.83A52 52 0 0 0 468.136 639.631A447 447 0 0 1 295.062 550.028A127 127 0 0 1 260.972 400.232A900 900 0 0 1 378.882 208.43A52 52 0 0 0 373.707 137.751A52 52 0 0 0 302.839 137.872A447 447 0 0 0 182.73 326.802Z"/></svg>
