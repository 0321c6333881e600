# Lens Design Calculator

A TCP server that holds lens designs as handles. Each call and each reply is one line of JSON.
