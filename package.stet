stet 55 sha384:26ddffcae810c9e652173bd82c143449b901fbec22662ef3d37be99e9c436ea6b13803723d2f2c6d0cbd96cded67af8a

// Applications are confidential, so the program can't write a file or reach the network.
limits src/main.stet
  may read $1, $2, $--decisions
