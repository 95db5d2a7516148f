# nameclaim

Lets devices on a shared channel claim unique names, without a server.
