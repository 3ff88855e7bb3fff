line,stock,germination,reserve
ridge-1,400,0.9,50
ridge-2,400,0.45,50
creek-1,80,0.6,50
creek-2,300,0,50
meadow-1,500,75%,100
