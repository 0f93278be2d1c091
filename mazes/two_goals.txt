o---o---o---o
| G | S     |
o   o   o   o
|       | G |
o---o---o---o
