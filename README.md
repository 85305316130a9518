# Tremor Station Stream Server

A SeedLink version 3 server. So far it only answers HELLO and BYE.
