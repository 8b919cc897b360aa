.progress { margin-top: 2rem }
.status { white-space: normal }
