.room { text-align: center }
