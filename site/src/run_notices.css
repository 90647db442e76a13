.run-notice { display: flex; align-items: center; justify-content: space-between }
.run-notice > p { margin: 0 }
