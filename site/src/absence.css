.cleared-away { display: flex; align-items: center; justify-content: space-between }
p { margin: 0 }
