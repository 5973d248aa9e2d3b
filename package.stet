stet 55

limits
  only demo/main may use ports
