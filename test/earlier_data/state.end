
3383287765 27304 36 2 5311
