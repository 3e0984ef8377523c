<svg xmlns="http://www.w3.org/2000/svg" viewBox="-14 26 973 973"><path fill="#d63a56" d="M182.73 326.802A259 259 0 0 1 125.07 217.518A52 52 0 0 1 129.409 180.889A259 259 0 0 1 301.928 47.984A127 127 0 0 1 434.111 99.185A127 127 0 0 1 436.534 240.917A900 900 0 0 1 342.559 361.95A52 52 0 0 0 343.298 433.276A52 52 0 0 0 414.543 436.76A259 259 0 0 0 455.224 392.931A127 127 0 0 1 620.721 357.769A448 448 0 0 1 821.663 600.222A900 900 0 0 0 558.693 648.037A12 12 0 0 0 550.583 658.81A900 900 0 0 0 554.675 798.84A12 12 0 0 1 554.662 801.522A900 900 0 0 0 548.893 932.194A12 12 0 0 0 549.188 934.517A52 52 0 0 1 541.361 975.495A12 12 0 0 1 531.373 980.704A900 900 0 0 1 414.766 972.195A448 448 0 0 1 499.197 938.457A12 12 0 0 0 507.878 927.615A900 900 0 0 0 506.313 801.042A12 12 0 0 1 506.298 799.249A900 900 0 0 0 506.782 686.888A52 52 0 0 0 468.158 639.637A448 448 0 0 1 295.13 550.085A127 127 0 0 1 260.972 400.232A900 900 0 0 1 378.882 208.43A52 52 0 0 0 373.694 137.74A52 52 0 0 0 302.815 137.895A448 448 0 0 0 182.73 326.802Z"/></svg>
